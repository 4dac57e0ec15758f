test "dependencies order steps through other steps, but not steps that only share a neighbor" {
  plan = plans.parse("""
    root /b
    ship app
    step link
      needs left right
    step left
      needs configure
    step right
      needs configure
    step configure
    """)
  order = Order.of(plan.steps)
  expect order.is_before(plan.ids["configure"], plan.ids["link"])
  expect not order.is_before(plan.ids["link"], plan.ids["configure"])
  expect not order.are_unordered(plan.ids["link"], plan.ids[each("configure", "link")])
  expect order.are_unordered(plan.ids["left"], plan.ids["right"])
}
