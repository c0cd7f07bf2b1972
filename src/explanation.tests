test "a line wraps only when it's over 80 columns, and goes on indented by four" {
  full = "  {"a".repeat(76)} b"
  expect wrapped(full) == [full]
  expect wrapped("{full}c") == [Text(full[..78]), "    bc"]
  expect wrapped("{full} {full[4..]} d") == [full, "    {full[4..]}", "    d"]
}
