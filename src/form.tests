test "every setting is shown as it is, and read as it's shown" (
  chosen: Design,
  rules: SpacingTable,
) {
  var drawn = Layout.new()
  drawn.set_design(Design { ..chosen, setback: min(chosen.setback, chosen.widest_setback()) })
  drawn.set_spacing(rules)
  expect Form.of(drawn).applied_to(Layout.new()) == drawn
}
