// What's on the counter now: two batches, and the sorting that they're in.
import ./assay { Assay }
import ./coins { draw_like, read_numbers }
import ./example
import ./sortings { Sorting }

pub type Side = invented | drawn

pub var sorting = Sorting.last_digit

pub live invented = Assay(read_numbers(example.numbers).coins)
pub live drawn = Assay(draw_like(@invented.coins, 1))

pub fn sort_by(chosen: Sorting) { @sorting = chosen }
