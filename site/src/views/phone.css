.phone { display: grid; grid-template-columns: minmax(0, 1fr); align-content: space-between; gap: 0.55rem; padding: 0.75rem 1rem }

.glass { position: relative; overflow: hidden; border: 5px solid #0a0a0c; border-radius: 16px; background: #0a0a0c; color: #fff }
.glass > div > :global(svg) { display: block }
.veil { position: absolute; inset: 0; display: grid; place-items: center; background: rgb(8 6 14 / 40%); font-size: 2rem }

.wheel {
  width: 2.4rem;
  height: 2.4rem;
  border: 4px solid rgb(255 255 255 / 30%);
  border-top-color: #fff;
  border-radius: 50%;
  animation: turn 1s linear infinite;
}

@keyframes turn { to { rotate: 1turn } }
@media (prefers-reduced-motion) { .wheel { animation: none } }

.overlay { position: absolute; inset: 0.35rem 0.6rem auto; display: flex; justify-content: space-between; font-size: 0.75rem; font-weight: 600 }

.controls { display: flex; align-items: center; gap: 0.5rem; font-size: 0.8rem }
.controls input { flex: 1; min-width: 0 }
.controls select { width: auto; min-height: 1.75rem; padding-block: 0; font-size: inherit }

.readings { display: grid; grid-template-columns: repeat(4, 1fr) }
dt { color: var(--muted-foreground); font-size: 0.72rem }
dd { font-size: 0.9rem; font-weight: 600 }
