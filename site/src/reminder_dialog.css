.voters label { display: flex; align-items: center; gap: 0.6rem; font-weight: normal }
.voters input { flex: none }
.voters label > span { display: grid; min-width: 0; white-space: normal; overflow-wrap: anywhere }
.voters small { overflow: hidden; white-space: nowrap; text-overflow: ellipsis }

/* Only the list scrolls, so that Send stays in view. */
@media screen {
  .voters { max-height: max(12rem, 100dvh - 26rem) }
}
