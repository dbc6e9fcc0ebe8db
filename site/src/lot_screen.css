hgroup { overflow-wrap: anywhere }
.summary { --total-size: 1.9rem }
.summary p { max-width: none; margin: 0 }

@media print {
  .tools, .entry, .typed { display: none }

  /* Every browser can break plain blocks between sheets. */
  section.stack:not(.typed) { display: block }
  section > p { margin-block: .25rem 1rem }
}
