.lane { position: absolute; inset: 3px 0; border-radius: 3px }
.states { background: var(--up) }
.location { background: var(--up-faint) }

.mark { min-width: 2px; background: var(--paint) }
.detailed .is-failing { background: color-mix(in srgb, var(--down) 28%, var(--card)) }

/* A pass is a dot and a failure is a diamond, so they differ in more than color. */
.probe {
  position: absolute;
  top: 50%;
  width: 6px;
  height: 6px;
  border-radius: 50%;
  background: light-dark(#1f8563, #6fd6b3);
  translate: -50% -50%;
}

.probe.failed { border-radius: 0; background: var(--down); rotate: 45deg }

.tag {
  --inset: 3px;
  container-type: inline-size;
  min-width: 7px;
  border-radius: 4px;
  color: var(--card);
  font-size: 0.72rem;
  font-weight: 600;
  line-height: 18px;
}

.tag span { display: none; overflow: clip; padding-inline: 6px; text-overflow: ellipsis; white-space: nowrap }

@container (min-width: 56px) {
  .tag span { display: block }
}

.window { background: var(--maintenance) }
.incident { background: var(--down); cursor: zoom-in }
.incident.excused { background: none; box-shadow: inset 0 0 0 1.5px var(--down); color: var(--down) }
