html, body { background: var(--desk) }

h1, h2, h3 { font-family: var(--font-heading) }

.page { max-width: 1760px; margin: 0 auto; padding: 0 20px 32px; outline: none }

.masthead { display: flex; align-items: center; justify-content: space-between; gap: 4px 16px; padding: 14px 0 }
.masthead hgroup { display: flex; flex-wrap: wrap; align-items: baseline; gap: 0 16px }
.masthead h1 { margin: 0; font-size: 1.55rem; font-weight: 600; color: var(--ink) }
.toolbar { flex: none }
.masthead p { margin: 0; color: var(--pencil) }

.board { overflow: hidden; background: var(--paper); border: 1px solid var(--rule); border-radius: 10px }

.bench { display: grid; grid-template: "choices board answers" auto "choices joints joints" 1fr / clamp(262px, 19vw, 310px) minmax(0, 1fr) clamp(260px, 21vw, 360px); gap: 14px; align-items: start }
.side { display: grid; gap: 14px; align-items: start }
.side > section, .joints { display: grid; grid-template-columns: minmax(0, 1fr); gap: 10px; padding: 12px 14px 14px; background: var(--paper); border: 1px solid var(--rule); border-radius: 10px }
.side h2, .joints h2 { margin: 0; font-size: 1.15rem }
.hint { margin: 0; font-size: 0.86rem; color: var(--pencil) }
.side header { display: flex; align-items: center; justify-content: space-between }
.board { grid-area: board }
.choices { grid-area: choices }
.answers { grid-area: answers }
.joints { grid-area: joints }
