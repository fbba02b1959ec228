.fade { display: flex; align-items: center; gap: 0.75rem; font-size: 0.8rem }
.fade input { flex: 1; min-width: 0 }
#picture-size { margin: 0 }
