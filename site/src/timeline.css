.timeline { overflow-x: auto }
.chart { display: grid; gap: 1rem; min-width: 54rem; padding-inline-start: 1.25rem }
section { display: block }
h2 { margin: 0 0 0.375rem; font-size: 0.875rem }

.axis { position: relative; height: 1.25rem; font-size: 0.75rem; color: var(--muted-foreground) }
.axis > span { position: absolute; padding-inline-start: 0.25rem; border-inline-start: 1px solid; white-space: nowrap }

.lane { position: relative; height: 1.875rem; margin: 3px 0 0; font-size: 0.8125rem; line-height: 1.875rem }
.position { position: absolute; inset-inline-start: -1.25rem; color: var(--muted-foreground) }

.bar {
  --tint: 14%;
  position: absolute;
  overflow: hidden;
  border-radius: 0.25rem;
  box-shadow: inset -2px 0 var(--card);
  background: color-mix(in srgb, var(--primary-text) var(--tint), var(--card));
  color: var(--foreground);
  text-decoration: none;
}
.bar > span { display: block; margin-inline: 0.5rem; overflow: hidden; text-overflow: ellipsis; white-space: nowrap }
.bar :global(svg) { margin-inline-end: 0.375rem }
.bar.followed { --tint: 36% }
.bar.pinned { --tint: 100%; color: var(--card) }
.bar.vacant { background: repeating-linear-gradient(135deg, #e9a23b38 0 6px, #e9a23b14 6px 12px) }
