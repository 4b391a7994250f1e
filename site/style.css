@import "stet/look";

@palette { color: #ffcf5c; gray: cool }

:root {
  color-scheme: dark;
  --font-size: 15px;
  --font-heading: "Iowan Old Style", "Palatino Linotype", Palatino, Georgia, serif;
  --radius: 10px;
  --panel: #10272f;
  --rule: #27454f;
  --truth: #ffcf5c;
  --seemed: #7fe0ff;
  --probe: #9df59a;
}

html,
body { background: #09191f }

/* The width is limited by the window's height too, so that the whole picture is in view. */
.page {
  max-width: clamp(1040px, 165vh, 1640px);
  margin: 0 auto;
  padding: 0 24px 24px;
  background: none;
}

.masthead {
  display: flex;
  flex-wrap: wrap;
  align-items: center;
  justify-content: space-between;
  gap: 8px 24px;
  margin-bottom: 14px;
  padding: 14px 0;
  border-bottom: 1px solid var(--rule);
}

h1,
h2 { font-family: var(--font-heading) }

h1 { margin: 0; font-size: 1.4rem; font-weight: 400 }

/* The title's middle word has slipped, as a straw does in water. */
h1 em { display: inline-block; color: var(--truth); translate: 0 0.18em }

main { display: grid; grid-template-columns: minmax(0, 3fr) minmax(0, 2fr); gap: 24px }

aside { display: grid; grid-template-columns: minmax(0, 1fr); gap: 12px; align-content: start }

.panel { display: grid; gap: 8px; padding: 10px 14px 12px; border-radius: 14px; background: var(--panel) }
.panel > header { display: flex; flex-wrap: wrap; align-items: center; gap: 4px 12px }
.panel h2 { flex: 1; margin: 0; font-size: 1.15rem; font-weight: 400; white-space: nowrap }

button.primary { border-color: transparent; background: var(--truth); color: #231a00 }

@media (max-width: 900px) {
  .page { padding-inline: 14px }
  main { grid-template-columns: minmax(0, 1fr) }
}

/* A phone that's held sideways needs its height for the picture, and has the panels under that. */
@media (orientation: landscape) and (max-height: 480px) {
  .page { padding-inline: 14px }
  .masthead { column-gap: 12px; margin-bottom: 6px; padding: 8px 0 }
  h1 { font-size: 1.1rem }
  main { grid-template-columns: minmax(0, 1fr); gap: 12px }
  aside { grid-template-columns: repeat(2, minmax(0, 1fr)); align-items: start }
}
