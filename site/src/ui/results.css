ol { margin: 0; padding: 0; list-style: none }

.progress { display: flex; flex-wrap: wrap; align-items: center; gap: 4px 12px; color: var(--muted-foreground); white-space: nowrap }
.progress strong { min-width: 4.7rem; color: var(--truth); text-align: end }
.pips { display: flex; gap: 4px }

/* Each round is a little glass, which is filled as high as its points. */
.pips li,
.glass {
  display: flex;
  align-items: end;
  width: min(14px, 3vw);
  height: 22px;
  margin: 0;
  overflow: hidden;
  border: 1.5px solid #4a6d78;
  border-top: none;
  border-radius: 0 0 5px 5px;
}

.pips .now { border-color: white }

.pips span,
.glass span { flex: 1; min-height: 2px; background: var(--truth) }

.results { background: var(--panel); text-align: center }
h2 { margin: 0; font-size: 1.6rem; font-weight: 400 }
p { margin: 0 }
button { min-height: 44px; font-weight: 600 }

.rounds { display: grid; grid-template-columns: repeat(4, 1fr); gap: 18px 4px; margin-block: 10px }
.rounds li { display: grid; justify-items: center; margin: 0; line-height: 1.35 }
.glass { width: 38px; height: 52px; margin-bottom: 4px; border-width: 2px; border-radius: 0 0 9px 9px }
.vessel { display: flex; align-items: center; gap: 3px; font-size: 0.8rem }
small { color: var(--muted-foreground) }
