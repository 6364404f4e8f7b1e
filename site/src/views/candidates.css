.candidate { display: grid; gap: 0.3rem; padding-inline-start: 0.7rem; border-inline-start: 3px solid var(--standing) }
.candidate h4 { margin: 0; font: 600 1.1rem / 1.25 var(--font-heading) }
.candidate h4 small { color: var(--muted-foreground); font: 0.8rem var(--font-sans); white-space: nowrap }
.candidate ul { margin: 0; padding: 0; list-style: none }
.candidate li { display: flex; align-items: start; justify-content: space-between; margin: 0 }
.candidate li button { flex: none; color: var(--muted-foreground) }
.candidate .row { --gap: 0.4rem }
.candidate form { gap: 0.5rem }

.voice { padding-block-start: 0.2rem; line-height: 1.35 }
.voice b { font-weight: 600 }
.voice q { display: block; color: var(--muted-foreground); font: italic 0.95rem var(--font-heading) }

.doubt { margin: 0; color: var(--alarm); font-size: 0.85rem; line-height: 1.35 }

.elsewhere { font-size: 0.85rem; line-height: 1.35 }
.elsewhere p { margin: 0 0 0.2rem }
.elsewhere li { font-weight: 600 }
