// What it means to round a percentage, for the claims on VAT and on a risk's growth of a task.

// `share` is the whole number that's nearest to that percentage of `amount`. A half rounds up.
pub spec fn is_rounded_percent(share: Int, amount: Int, percent: Int) -> Bool {
  -50 < 100 * share - amount * percent <= 50
}
