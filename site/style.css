@import "stet/look";

@palette { color: #a31f56 }

:root {
  --radius: 10px;
  --font-heading: "Iowan Old Style", Palatino, "Times New Roman", serif;
  --ink: #43282b;
  --soft-ink: #7a5f5c;
  --paper: #f8eedd;
  --cream: #fffaf0;
  --rule: #e4d2b8;
  --gold: #f4b942;
  --raspberry: #a31f56;
}

html, body { background: var(--paper); color: var(--ink) }
h1, h2, h3, p, dl, dd { margin: 0 }
ul, ol { margin: 0; padding: 0; list-style: none }
li { margin: 0 }

.shop-you { --shop: var(--raspberry) }
.shop-bruno { --shop: #22509b }
.shop-odile { --shop: #63339c }

/* The map is as large as the window's height allows, and the desk takes the width that's left. */
.game {
  display: grid;
  grid-template-columns: minmax(0, max(36rem, calc((100dvh - 9.5rem) * 1100 / 780))) 23rem;
  grid-template-rows: auto auto;
  justify-content: center;
  gap: 0 1rem;
  padding: 0 1rem;
  background: var(--paper);
  color: var(--ink);
}

.masthead {
  grid-column: 1 / -1;
  display: flex;
  flex-wrap: wrap;
  align-items: center;
  gap: 0.25rem 1.5rem;
  min-height: 3.9rem;
  border-bottom: 1px solid var(--rule);
}
.masthead h1 { font-size: 1.75rem; letter-spacing: 0 }
.masthead h1 i { color: var(--raspberry); font-weight: 400 }
.kind {
  margin-right: auto;
  padding: 0.15rem 0.7rem;
  border: 1px solid var(--rule);
  border-radius: 1rem;
  background: var(--cream);
  font-size: 0.78rem;
  font-weight: 700;
}
.kind.cutthroat { border-color: var(--ink); background: var(--ink); color: var(--cream) }
.figures { display: flex; gap: 1.75rem }
.figures dt {
  color: var(--soft-ink);
  font-size: 0.68rem;
  letter-spacing: 0.07em;
  text-transform: uppercase;
}
.figures dd { font: 700 1.35rem/1.1 var(--font-heading) }
.purse dd { color: var(--raspberry) }

/* Toasts go over the sky, where they can't cover a button. */
.toasts { --toasts-inset: 7.5rem auto auto 2rem; max-width: 15rem }

/* The map and its keys */

.map {
  position: relative;
  overflow: hidden;
  border-radius: 14px;
  box-shadow: 0 0 0 1px var(--rule), 0 3px 12px #43282b22;
}
.map-notice { position: relative; z-index: 1; pointer-events: none }
.map-notice p {
  position: absolute;
  inset: 0.5rem auto auto 0.5rem;
  padding: 0.3rem 0.8rem;
  border: 2px dashed var(--ink);
  border-radius: 1rem;
  background: var(--cream);
  font: 700 1.05rem var(--font-heading);
}
.layers { position: relative; width: 100% }
.layers canvas { display: block; width: 100% }
.layers canvas + canvas { position: absolute; inset: 0 }
.map .zoomable-buttons { inset: 0.5rem 0.5rem auto auto }
.pointing { cursor: pointer }

.shading-key, .surface-key {
  display: flex;
  flex-wrap: wrap;
  align-items: center;
  justify-content: space-between;
  gap: 0.3rem 0.75rem;
  padding: 0.5rem 0;
  font-size: 0.8rem;
}
.shops, .ramp, .surface-key li { display: flex; align-items: center; gap: 0.4rem }
.shops button {
  min-height: 0;
  padding: 0.3rem 0.9rem;
  border: 1.5px solid var(--shop);
  border-radius: 2rem;
  background: var(--cream);
  color: var(--shop);
  font-weight: 700;
}
.shops button[aria-pressed="true"] { background: var(--shop); color: white }
.ramp ol { display: flex; overflow: hidden; border-radius: 1rem; box-shadow: 0 0 0 1px var(--rule) }
.ramp li { width: 1.7rem; line-height: 1.5rem; text-align: center; font-weight: 700 }
.surface-key canvas { width: 2.8rem }
.surface-key b { color: var(--shop) }

/* The desk is as tall as the map beside it, and scrolls inside that. */

.desk {
  contain: size;
  display: flex;
  flex-direction: column;
  gap: 0.5rem;
  padding: 0.3rem 0 0.6rem;
  font-size: 0.875rem;
}
.desk h2 { font: 700 1.35rem var(--font-heading); letter-spacing: 0 }
.desk h3 { font: 700 1.05rem var(--font-heading); letter-spacing: 0 }
.desk [role="tablist"] { flex: none }
.desk .stack { gap: 0.6rem }
.desk:focus { outline: none }
.desk > footer {
  display: flex;
  align-items: center;
  justify-content: space-between;
  gap: 0.5rem;
  padding-top: 0.5rem;
  border-top: 1px solid var(--rule);
  font-weight: 700;
}
.desk > footer button { min-width: min(10rem, 48%); min-height: 2.6rem; font-weight: 700 }
.desk > footer button:not(.primary) {
  border: 1.5px solid var(--raspberry);
  background: var(--cream);
  color: var(--raspberry);
}
#save-notice {
  padding: 0.4rem 0.75rem;
  border: 1.5px solid #c98f1c;
  border-radius: 12px;
  background: #f9e2ad;
  font-size: 0.82rem;
}
.scroller { flex: 1; min-height: 0; margin: 0; padding: 2px; overflow-y: auto }
.sheet {
  display: grid;
  gap: 0.45rem;
  padding: 0.8rem;
  border: 1px solid var(--rule);
  border-radius: 12px;
  background: var(--cream);
}
.scene {
  display: block;
  flex: none;
  width: 100%;
  border-radius: 12px;
  box-shadow: 0 0 0 1px var(--rule);
}
.shop { color: var(--shop) }
.desk small { color: var(--soft-ink); font-size: 0.78rem }

/* Weddings */

.weddings { display: grid; gap: 0.4rem }
.weddings > li { border: 1px solid var(--rule); border-radius: 12px; background: var(--cream) }
.weddings > .open { border-color: var(--raspberry) }
.weddings > .booked { border-color: #3d7d4e; background: #f1f7e6 }
.weddings > .signed { border-color: var(--shop); background: color-mix(in srgb, var(--shop) 8%, white) }
.heading {
  display: flex;
  align-items: center;
  gap: 0.7rem;
  width: 100%;
  padding: 0.35rem 0.75rem;
  border-radius: 12px;
}
.who, .best { display: grid; text-align: left }
.who b { font: 700 1.1rem/1.2 var(--font-heading) }
.best { margin-left: auto; text-align: right; white-space: nowrap }
.booked .best small, .confirmed { color: #2c6a3d; font-weight: 700 }
.signed .best b { color: var(--shop) }

.cake {
  display: flex;
  flex: none;
  flex-direction: column;
  align-items: center;
  justify-content: end;
  height: 44px;
  width: 40px;
  border-bottom: 2px solid var(--soft-ink);
}
.cake span { height: 6px; border: 1px solid #d5c0a5; border-bottom: 0; border-radius: 3px 3px 0 0 }
.cake .iced { border-color: var(--raspberry); background: #f6a0a8 }
.signed .iced { border-color: var(--shop); background: color-mix(in srgb, var(--shop) 40%, white) }

.details { display: grid; gap: 0.45rem; padding: 0.2rem 0.75rem 0.75rem; font-size: 0.82rem }
.ladder { display: flex; gap: 3px }
.ladder button {
  flex: 1;
  display: grid;
  gap: 0;
  justify-items: center;
  min-width: 0;
  padding: 0.25rem 0;
  border: 1px solid #cdb592;
  background: white;
}
.ladder b { display: flex; align-items: center; gap: 2px; font-size: 1rem }
.ladder svg { width: 0.7rem; height: 0.7rem }
.ladder small { color: inherit; font-size: 0.7rem }
.ladder .locked { border-style: dashed; background: none; color: var(--soft-ink) }
.ladder [aria-pressed="true"] {
  border-color: var(--ink);
  background: var(--gold);
  color: var(--ink);
}
.competition { color: var(--soft-ink) }
.confirmed {
  display: flex;
  align-items: center;
  justify-content: center;
  gap: 0.3rem;
  min-height: 2.25rem;
}
.obstacles button { border: 1px solid var(--ink); background: white; font-weight: 700 }
.obstacles {
  display: flex;
  flex-wrap: wrap;
  gap: 0.35rem;
  padding: 0.5rem 0.6rem;
  border-radius: 8px;
  background: #fbe6c8;
}

/* The diary is in pencil, like its hearts on the map. */

.diary > li { border: 1px dashed var(--soft-ink); background: none }
.diary > .open { border-color: var(--ink); background: var(--cream) }
.diary .cake .iced { border-color: var(--soft-ink); background: var(--rule) }
.diary > .at-risk { border: 1.5px dashed var(--shop) }
.who strong { font-size: 0.78rem }
.note.ahead { background: #eadfcb }
.forecast { display: grid; gap: 0.35rem; margin-bottom: 0.5rem; font-size: 0.82rem }
.forecast p { padding-left: 0.6rem; border-left: 3px solid var(--shop) }

/* Paving */

.suggestions { display: grid; gap: 0.4rem }
.suggestions button {
  justify-content: space-between;
  width: 100%;
  padding: 0.7rem;
  background: var(--cream);
}
.bill li {
  display: flex;
  align-items: center;
  justify-content: space-between;
  padding: 0.25rem 0;
  border-top: 1px dashed var(--rule);
}
.bill span { display: flex; align-items: baseline; gap: 0.5rem }
.favors { color: var(--soft-ink); font-weight: 700 }
.terms { display: flex; gap: 3px }
.terms button {
  flex: 1;
  min-width: 0;
  padding: 0.3rem 0.5rem;
  border: 1px solid #cdb592;
  background: white;
  font-size: 0.78rem;
  line-height: 1.25;
  white-space: normal;
}
.terms [aria-pressed="true"] { border-color: var(--ink); background: var(--gold); color: var(--ink) }
.outcome { position: relative; display: grid; gap: inherit }
.reply { padding: 0.4rem 0.6rem; border-radius: 8px; background: #f1f7e6; font-size: 0.82rem }
.reply.refused { background: #fbe6c8 }

/* Saturday */

.day { padding: 0.3rem 0 0.1rem }
.close-up { margin: 0 }
.close-up figcaption {
  margin-top: 0.4rem;
  color: var(--ink);
  font: italic 1.05rem var(--font-heading);
  text-align: center;
}
.news { padding: 0.4rem 0.6rem; border-radius: 8px; background: var(--cream) }

/* The league */

.standings p { display: flex; justify-content: space-between }
.bar { height: 6px; margin: 2px 0; border-radius: 3px; background: var(--paper) }
.bar div { height: 100%; border-radius: inherit; background: var(--shop) }
.rosettes {
  display: grid;
  grid-template-columns: repeat(3, 1fr);
  gap: 0.4rem;
  font-size: 0.78rem;
  line-height: 1.25;
  text-align: center;
}
.rosettes li {
  position: relative;
  display: grid;
  justify-items: center;
  gap: 0.25rem;
  padding: 0.5rem;
  border: 1px dashed #cdb592;
  border-radius: 12px;
  color: var(--soft-ink);
}
.rosettes svg { width: 1.6rem; height: 1.6rem }
.rosettes .won { border: 1px solid #c98f1c; background: var(--gold); color: var(--ink) }

/* Hints and help */

.note {
  margin: 0 0 0.5rem;
  padding: 0.5rem 0.75rem;
  border-radius: 12px;
  background: #fbdcd8;
  font-size: 0.82rem;
}
.countess {
  display: flex;
  align-items: center;
  gap: 0.75rem;
  margin: 0.5rem 0 0;
  background: #f9e2ad;
}
.countess svg { flex: none; width: 1.6rem; height: 1.6rem; color: #9a6a0c }
.options { display: flex; gap: 0.4rem }
.options button { border: 1px solid var(--rule); background: var(--cream) }
dialog { background: var(--cream); color: var(--ink) }
.help { width: 36rem }
.help h2, .new-game h2 { font: 700 1.7rem var(--font-heading) }
.help h2:focus { outline: none }
.help dl { display: block; margin-bottom: 1rem }
.help dt { margin-top: 0.7rem; color: var(--raspberry); font: 700 1.15rem var(--font-heading) }
.new-game { width: 28rem }
.new-game fieldset { display: grid; gap: 0.4rem; margin: 0.8rem 0; padding: 0; border: 0 }
.new-game label { padding: 0.6rem 0.75rem; border: 1px solid var(--rule); border-radius: 12px }
.new-game label:has(:checked) { border-color: var(--raspberry); background: white }
.new-game label span { display: grid }

/* On a narrow screen, the desk goes under the map and the whole page scrolls. */
@media (max-width: 56rem) {
  .game { grid-template-columns: minmax(0, 1fr); padding: 0 0.6rem }
  .masthead { justify-content: space-between; gap: 0.25rem 0.5rem; padding: 0.4rem 0 }
  .masthead h1 { min-width: 55%; font-size: 1.2rem }
  .kind { margin: 0; padding: 0.1rem 0.45rem; font-size: 0.68rem }
  .figures { gap: 0.8rem }
  .figures dd { font-size: 1.1rem }
  .options button, .shops button { padding: 0.3rem 0.55rem; font-size: 0.78rem }
  .map-notice p { padding: 0.1rem 0.5rem; border-width: 1px; font-size: 0.75rem }
  .ramp span { display: none }
  .ramp li { width: 1.4rem }
  .surface-key { justify-content: center; font-size: 0.72rem }
  .surface-key canvas { width: 1.7rem }
  .desk { contain: none; padding-bottom: 0 }
  .desk > footer { position: sticky; bottom: 0; padding-bottom: 0.5rem; background: var(--paper) }
  .details, #signings, #save-notice { scroll-margin-bottom: 4.5rem }
  .scroller { overflow: visible }
}
