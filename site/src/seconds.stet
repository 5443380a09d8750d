// The page gives a stretch of time in whole seconds.
import ./rules/announcement { ticks_per_second }

pub fn nearest(ticks: Int) -> Int { (ticks + ticks_per_second / 2) / ticks_per_second }
pub fn in_words(ticks: Int) -> Text { nearest(ticks).with_noun("second", "seconds") }
