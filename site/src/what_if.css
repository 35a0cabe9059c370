.what-if { display: grid; gap: 0.75rem }
p, dl, dd { margin: 0 }
label span, dl div { display: flex; justify-content: space-between; gap: 0.5rem }
label span { margin: 0; font-weight: 400 }
dl { display: grid; grid-template-columns: 1fr; gap: 0.3rem }
dt { color: var(--foreground); font-size: 1em }
dd { font-weight: 700 }
