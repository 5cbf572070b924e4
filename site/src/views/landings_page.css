/* Each button has a finger's room, so that a slip doesn't remove a landing. */
.landing-actions { display: flex; justify-content: end; gap: 8px }
.landing-actions button { flex: none; width: 44px; height: 44px; margin: 0 }
