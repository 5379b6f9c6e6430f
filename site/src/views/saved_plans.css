.saved-plans { grid-column: 1 / -1; outline: none; }

header {
  display: flex;
  flex-wrap: wrap;
  align-items: center;
  justify-content: space-between;
  gap: 0.5rem 1rem;
}

hgroup p { font-size: 0.82rem; }

form { display: flex; flex-flow: row nowrap; gap: 0.5rem; max-width: 100%; }
form input { width: 13rem; min-width: 0; }
form button { flex: none; }

.name { display: flex; flex-wrap: wrap; align-items: center; gap: 0.2rem 0.5rem; }
.name > :first-child { font-weight: 600; overflow-wrap: anywhere; }
.name > .unsaved { font-style: italic; font-weight: 400; }

.total { font-size: 1.05rem; }

.shape { display: flex; gap: 1px; width: 6rem; height: 2.25rem; }
.shape > div { display: flex; flex: 1; flex-direction: column-reverse; }
.shape [data-channel] { background: color-mix(in oklab, var(--channel) 75%, var(--card)); }

.buttons { display: flex; justify-content: end; gap: 0.25rem; }
