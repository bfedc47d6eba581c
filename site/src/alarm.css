/* The alarm starts in the picture's sky, and slides down this track to the foot of the page. The
   track takes no room, so nothing moves when a warning comes or goes. It begins a window's height
   above the sky, so the alarm can also slide up over a masthead that fills the window. */
.track { position: absolute; grid-area: 2 / 1 / auto / 2; inset: -100vh 0 0; z-index: 1; pointer-events: none; }
.track::before { content: ""; display: block; height: 100vh; }

#alarms { position: sticky; inset-block: 0.25rem; display: grid; justify-items: center; gap: 2px; width: fit-content; margin: 0.5rem auto; }

/* A click on the alarm mustn't reach whatever it hides, which may be End season. */
p {
  display: flex;
  align-items: center;
  gap: 0.4rem;
  margin: 0;
  padding: 0.25rem 0.75rem;
  border: 1px solid #fff;
  border-radius: 1rem;
  background: var(--alarm);
  font-size: 0.875rem;
  font-weight: 600;
  line-height: 1.35;
  color: #fff;
  pointer-events: auto;
}

#notice { background: var(--gold); color: #2b1d00; }
#notice :global(svg) { flex: none; }

/* On a phone the notice takes two lines, and the two of them still have to fit above the plots. */
@media (max-width: 32rem) {
  #alarms:has(#notice) { margin-top: 0.25rem; }
  #notice { padding-block: 0.1rem; line-height: 1.1; }
}

/* With large text, the words need all the room. */
@media (width < 20rem) {
  p { padding: 0.1rem 0.5rem; line-height: 1.1; }
  p :global(svg) { display: none; }
}

/* The room that's kept free for the alarm, as alarm.stet explains. `--alarm-room` has to cover the
   height that the rules above give it, and the notice takes as much again. `room_pixels` in
   alarm.stet is the first of these two lengths, so change them together. */
:global(html) { --alarm-room: 2.5rem; scroll-padding-top: var(--alarm-room); }
:global(html:has(#notice)) { scroll-padding-top: calc(2 * var(--alarm-room)); }

/* With large text the alarm takes more lines, and can lie over the masthead. */
@media (width < 20rem) {
  :global(html) { --alarm-room: 3rem; }
  :global(.masthead:has(+ .track p) button) { scroll-margin-bottom: calc(2 * var(--alarm-room)); }
}

:global(.tip-in-the-way) { visibility: hidden; }
