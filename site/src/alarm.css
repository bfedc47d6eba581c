/* The alarm starts in the picture's sky, and slides down this track to the foot of the page. The
   track takes no room, so nothing moves when a warning comes or goes. */
.track { position: absolute; grid-area: 2 / 1 / auto / 2; inset: 0; z-index: 1; pointer-events: none; }

/* A click on the alarm mustn't reach whatever it hides, which may be End season. */
#alarm {
  position: sticky;
  top: 0.25rem;
  display: flex;
  align-items: center;
  gap: 0.4rem;
  width: fit-content;
  margin: 0.5rem auto;
  padding: 0.25rem 0.75rem;
  border: 1px solid #fff;
  border-radius: 1rem;
  background: #b32f23;
  font-size: 0.875rem;
  font-weight: 600;
  line-height: 1.35;
  color: #fff;
  pointer-events: auto;
}
