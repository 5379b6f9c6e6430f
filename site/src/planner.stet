// The page's state. Other files can read it, and can change it only through the functions here.
import ./example
import ./rules/outlook

pub var day = example.first_day()
pub live expected = outlook.of(@day)
