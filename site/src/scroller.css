@media screen {
  /* The padding keeps a line that's given the focus out from under the names of places. */
  #scroller { overflow-x: auto; scroll-padding-left: 7rem }
  .drawings { min-width: 48rem }
}

.margin { position: sticky; left: 0; background: var(--paper) }
