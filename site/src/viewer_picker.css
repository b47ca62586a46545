.chosen { min-width: 0; max-width: 100%; border-radius: 2rem; }
button span { overflow: hidden; text-overflow: ellipsis; white-space: pre; }

.viewers { width: min(28rem, 100vw - 1.5rem); }
.body, ul { display: grid; grid-template-columns: minmax(0, 1fr); gap: 0.75rem; }
header { display: flex; align-items: center; justify-content: space-between; }
ul { gap: 0.25rem; margin: 0; padding: 0 0 0.75rem; border-bottom: 1px solid var(--border); outline: none; }
li { display: flex; align-items: center; gap: 0.25rem; }
.name { flex: 1; justify-content: space-between; min-width: 0; }

form { display: flex; flex: 1; flex-flow: row wrap; gap: 0.5rem; min-width: 0; }
label { flex: 1 1 8rem; min-width: 0; overflow-wrap: anywhere; }
input { min-width: 0; }
form button { align-self: end; }
form p { flex-basis: 100%; font-size: 0.9rem; }
