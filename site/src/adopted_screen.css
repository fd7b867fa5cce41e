/* On a phone, the search takes the room that Download leaves, and the table's sort comes below. */
@media (width < 44rem) {
  .one-row { flex-wrap: nowrap }
  .one-row > :global(:first-child) { flex: 1; width: auto; min-width: 0; max-width: none }
  .one-row > button { flex: none }
}
