// Where the stripes are woven. That depends on how many there are, and on nothing else.
import ./weave { Strip, last_thread }

pub const fewest_stripes = 4
pub const most_stripes = 36

pub type StripeCount = Int where fewest_stripes <= it <= most_stripes

// Evenly spaced stripes, each as wide as the gap beside it, with half a gap at either edge.
pub fn stripes(count: StripeCount) -> List<Strip> {
  claim result.size == count

  // No two stripes run together, and none is too thin to see.
  claim every i in 1..result.size { result[i].first - result[i - 1].last >= 10 }
  claim every stripe in result { stripe.last - stripe.first >= 10 }

  List.filled_by(count, i => Strip {
    first: (4 * i + 1) * last_thread / (4 * count),
    last: (4 * i + 3) * last_thread / (4 * count),
  })
}
