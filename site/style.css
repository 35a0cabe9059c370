@import "stet/look";

@palette { color: #f6c026; gray: cool }

:root {
  --safety-yellow: #f6c026;
  --night: #10263d;
  --left-sling: #5fd4f4;
  --right-sling: #ff9d6c;
  --page-width: 84rem;
  --gutter: clamp(0.75rem, 2vw, 1.5rem);
  font-variant-numeric: tabular-nums;
}

.left { --sling: var(--left-sling) }
.right { --sling: var(--right-sling) }

/* A dash in a sling's color, which ties a line of text to that sling in the picture. */
.sling-key::before {
  content: "";
  display: inline-block;
  width: 1.1rem;
  height: 0.35rem;
  margin-right: 0.5rem;
  border-radius: 1rem;
  background: var(--sling);
  vertical-align: middle;
}

/* Where the hook is, under its slider or the locker. */
.position { font-weight: 600; text-align: center }

.well_judged { --tone: var(--success); --tone-soft: var(--success-soft) }
.tilted, .too_shallow, .overestimated, .wrong_call, .close_but_low, .could_be_rigged {
  --tone: var(--warning);
  --tone-soft: var(--warning-soft);
}

.underestimated { --tone: var(--destructive); --tone-soft: var(--destructive-soft) }

button.large { width: 100%; min-height: 2.9rem; font-size: 1.05rem; font-weight: 650 }

body { background: var(--sidebar) }

.masthead {
  display: flex;
  flex-wrap: wrap;
  align-items: center;
  justify-content: space-between;
  gap: 0.25rem 1.5rem;
  padding: 0.7rem max(var(--gutter), (100% - var(--page-width)) / 2 + var(--gutter));
  border-bottom: 3px solid var(--safety-yellow);
  background: var(--night);
  color: white;
}

.masthead h1 { margin: 0; display: flex; align-items: center; gap: 0.65rem; font-size: 1.25rem }
.masthead img { width: 1.9rem }
.masthead .notice { margin: 0; color: var(--safety-yellow); font-size: 0.875rem }

main {
  display: grid;
  grid-template-columns: minmax(0, 1fr);
  gap: 2.5rem;
  max-width: var(--page-width);
  margin-inline: auto;
  padding: var(--gutter) var(--gutter) 3rem;
}

.drill { display: grid; grid-template-columns: minmax(0, 1fr) 25rem; gap: var(--gutter) }

.panel {
  display: grid;
  grid-template: auto 1fr / minmax(0, 1fr);
  padding: 1.25rem;
  border: 1px solid var(--border);
  border-radius: 14px;
  background: var(--card);
}

.panel > header {
  display: flex;
  align-items: center;
  justify-content: space-between;
  gap: 0.5rem;
  margin-bottom: 1rem;
}

.panel h2 { margin: 0; font-size: 1.35rem; outline: none }

.hoisting {
  display: flex;
  align-items: center;
  justify-content: center;
  gap: 0.6rem;
  min-height: 26rem;
  font-size: 1.1rem;
}

/* Both of the page’s tables stand on cards. */
main tr, main thead th { --row-background: var(--card) }
main thead th { background: var(--card) }

.report { display: grid; grid-template-columns: minmax(0, 1fr); gap: 0.9rem }
.report > header h2 { margin: 0; font-size: 1.25rem }
.report > header p { margin: 0.15rem 0 0; color: var(--muted-foreground) }

.limits {
  max-width: 48rem;
  margin-inline: auto;
  padding: 0 var(--gutter) 2.5rem;
  color: var(--muted-foreground);
  text-align: center;
}

@media (max-width: 56rem) {
  .drill { grid-template-columns: minmax(0, 1fr) }
}
