import ../state

pub view SlippedNotice() {
  live count = state.offers.count(offer => offer.group == :slipped)

  if @count > 0 {
    <p class="alert warning slipped" role="status">
      if @count == 1 {
        "An accepted sentence no longer fits its lesson, and is back at the top of the queue."
      } else {
        "{@count} accepted sentences no longer fit their lessons, and are back at the top of the queue."
      }
    </p>
  }
}
