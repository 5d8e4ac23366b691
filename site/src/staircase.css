.staircase {
  position: relative;
  display: flex;
  align-items: end;
  height: 14rem;
  border-bottom: 1px solid var(--input);
}

.step {
  position: relative;
  container-type: inline-size;
  border-top: 3px solid var(--chart-1);
  background: color-mix(in oklab, var(--chart-1) 16%, transparent);
}
.step + .step { box-shadow: inset 1px 0 var(--card) }
.extra { background: var(--extra-cost) }
.price {
  position: absolute;
  inset: auto 0 calc(100% + 0.4rem);
  font-weight: 600;
  font-variant-numeric: tabular-nums;
  text-align: center;
}

.unbookable {
  border-top: 0;
  background: repeating-linear-gradient(135deg, var(--destructive-soft) 0 7px, color-mix(in oklab, var(--destructive) 16%, var(--card)) 7px 9px);
}
.step.unbookable { box-shadow: inset 2px 0 var(--destructive) }
.unbookable .price { bottom: 45%; color: var(--destructive) }

/* A step that's too narrow for its total leaves that to the list below the drawing. */
@container (width < 5.5rem) { .price { font-size: 0.75rem } }
@container (width < 3.2rem) { .price { display: none } }

.marker {
  position: absolute;
  bottom: -0.35rem;
  width: 0.7rem;
  height: 0.7rem;
  translate: -50%;
  border-radius: 50%;
  background: var(--foreground);
}

.axis {
  position: relative;
  height: 1.2rem;
  margin-top: 0.4rem;
  color: var(--muted-foreground);
  font-size: 0.75rem;
}
.axis span { position: absolute; translate: -50%; white-space: nowrap }

.staircase.small { height: 2.75rem }
.small .step { border-top-width: 2px }
.small .unbookable { border-top-width: 0 }
.small .price { display: none }
