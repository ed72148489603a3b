/* It keeps its height whatever it says, so that the boards don't move under the pointer. */
.prompter { display: flex; align-items: center; gap: 0.75rem; height: 3.5rem }

p { flex: 1; margin: 0; font-size: 1rem; line-height: 1.3 }
.stuck { color: #ffa08f }
.hint { color: var(--brass) }
