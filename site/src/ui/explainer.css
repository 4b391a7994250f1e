canvas { display: block; width: 100%; height: auto; border-radius: 10px; background: #09191f }
label { font-size: 0.85rem; white-space: nowrap }

.legend {
  display: flex;
  flex-wrap: wrap;
  gap: 0 12px;
  margin: 0;
  padding: 0;
  color: var(--muted-foreground);
  font-size: 0.75rem;
  list-style: none;
}

.legend li::before {
  content: "";
  display: inline-block;
  width: 14px;
  margin-inline-end: 5px;
  border-top: 2px solid white;
  vertical-align: middle;
}

.legend .path::before { border-top: 3px solid var(--truth) }
.legend .seemed::before { border-top: 2px dashed var(--seemed) }
.legend .probe::before { border-color: var(--probe) }

.story { min-height: 3lh; margin: 0; font-size: 0.875rem; line-height: 1.4 }
