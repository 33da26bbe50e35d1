.verdict h2 { margin: 0; font-family: var(--font-heading); font-size: 1.6rem; line-height: 1.15 }
.verdict-found h2 { color: var(--primary-text); font-size: 2.4rem }
#checked { margin-top: -1rem; overflow-wrap: anywhere }

ul, ol { display: grid; margin: 0; padding: 0; list-style: none }
li { margin: 0 }

.introduction { gap: .6rem; padding-left: 1.25rem; list-style: decimal }

#preparations { gap: .35rem }
#preparations li { display: flex; align-items: center; gap: .6rem }
#preparations .chore { font-weight: 600 }

#tightest { display: flex; align-items: center; gap: .75rem; padding: .6rem .8rem; border-radius: var(--radius); background: color-mix(in srgb, var(--alarm) 10%, transparent); text-align: start }
#tightest strong { color: var(--alarm); font-size: 1.35rem; white-space: nowrap }

#directions { margin-inline: -.4rem }
#directions li { counter-increment: direction; border-radius: var(--radius) }
#directions button { display: flex; align-items: start; justify-content: start; gap: .6rem; width: 100%; padding: .3rem .4rem; text-align: start }
#directions button::before { content: counter(direction); flex: 0 0 1.35rem; border-radius: 50%; background: var(--muted); font-size: .75rem; line-height: 1.35rem; text-align: center }
#directions .current { background: color-mix(in srgb, var(--sofa) 13%, transparent) }
#directions .current button::before { background: var(--primary); color: var(--primary-foreground) }
