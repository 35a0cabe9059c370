p { margin: 0 }

.locker { display: flex; flex-wrap: wrap; align-items: center; gap: 0.25rem 0 }
.locker .sling-key { width: 4.25rem; font-weight: 600 }
.locker .segmented { display: flex; flex: 1 1 17.5rem }
.locker button { flex: 1; min-width: 0; padding-inline: 0; font-size: 0.85rem }
.locker button[aria-pressed="true"] { background: var(--sling); color: var(--night) }
