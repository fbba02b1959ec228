@import "stet/look";

@palette { color: #2f7d3b; gray: warm }

/* Whoever cuts a patch has one color, on the map and everywhere else. */
.mower-0 { --owner: #7fb862 }
.mower-1 { --owner: #f0c948 }
.mower-2 { --owner: #9a7bd1 }
.mower-3 { --owner: #3f83c9 }
.mower-4 { --owner: #2a8c7c }
.mower-5 { --owner: #eea0c4 }
.by-hand { --owner: #d9352b }

:root { --owner: #a3a199; --font-size: 14px }

.swatch {
  display: inline-block;
  flex: none;
  width: 0.8em;
  height: 0.8em;
  margin-inline-end: 0.5em;
  border-radius: 0.2em;
  background: var(--owner);
}

.note { margin: 0; color: var(--muted-foreground); font-size: 0.8rem }
.compact :is(th, td) { height: 2.1rem; padding: 0.35rem 0.5rem; white-space: nowrap }
.compact :is(th, td):first-child { white-space: normal }

.app { display: flex; flex-direction: column; height: 100dvh }
.app > main { display: grid; flex: 1; grid-template-columns: auto minmax(0, 1fr) 25rem; min-height: 0 }
.app aside { overflow-y: auto; border-inline-start: 1px solid var(--border) }

.top-bar { display: flex; align-items: center; gap: 0.25rem; padding: 0.5rem 1rem; border-bottom: 1px solid var(--border) }
#site-name { flex: 1; margin: 0 0.75rem; overflow: hidden; text-overflow: ellipsis; white-space: nowrap }
.top-bar h1 { display: flex; align-items: center; gap: 0.5rem; margin: 0; color: var(--primary-text); font-size: 1.05rem; white-space: nowrap }

.inspector { --gap: 0.6rem; margin: 0.5rem 1rem; padding: 0.75rem; border-color: #1552d6 }
.inspector :is(h2, p) { margin: 0 }
.inspector h2 { font-size: 1.05rem }

.fields { display: grid; grid-template-columns: repeat(auto-fit, minmax(5.5rem, 1fr)); gap: 0.5rem }
.fields.measures { grid-template-columns: 1fr 1fr }
.fields label { gap: 0.15rem; margin: 0; font-size: 0.8rem }
.fields :is(input, select) { width: 100%; min-width: 0 }
input:user-invalid { border-color: var(--destructive) }

.sidebar > :is([role="tablist"], .alert) { margin: 0.5rem 1rem }
.sidebar > [role="tabpanel"] { --gap: 0.75rem; margin: 0; padding: 0.25rem 1rem 1rem }

.machine { --gap: 0.4rem; padding-inline-start: 0.75rem; border-inline-start: 5px solid var(--owner) }
.machine .row input { flex: 1; width: 0; font-weight: 600 }

.rates { display: grid; gap: 0.4rem }
.rates label { align-items: center; margin: 0; font-weight: 400 }
.rates input { width: 100%; min-width: 0 }

@media (max-width: 860px) {
  .top-bar { flex-wrap: wrap; gap: 0; padding-inline: 0.5rem }
  #site-name { flex-basis: 35% }
  .app { height: auto }
  .app > main { grid-template-columns: minmax(0, 1fr) }
  .app aside { border-top: 1px solid var(--border); border-inline-start: 0 }
}
