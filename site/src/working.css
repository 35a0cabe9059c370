.working, .plumb-line { display: grid; grid-template-columns: minmax(0, 1fr); gap: 0.2rem }
h4, p { margin: 0 }
h4 { font-size: 1em }
h4:not(:first-child) { margin-top: 0.6rem }
.muted { font-size: 0.8rem }
.working :global(:is(td, th)) { height: auto; padding-block: 0.15rem }
