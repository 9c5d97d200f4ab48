// Types that the requests and replies of several modules share.

pub type Name = Text where 1 <= it.char_count() <= 100
