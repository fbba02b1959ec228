/* Its height is fixed, or the map would shift under the pointer as the words change. */
#readout {
  display: flex;
  align-items: center;
  gap: 1.1rem;
  height: 2.4rem;
  margin: 0;
  padding: 0 1rem;
  overflow-x: auto;
  border-top: 1px solid var(--border);
  background: var(--background);
  list-style: none;
  white-space: nowrap;
  scrollbar-width: none;
}

li { margin: 0; font-weight: 500 }
li.muted { font-weight: 400 }
