// How the reader's language writes numbers.
import browser

// The browser's own language, which the tag "und" leaves it to choose, may not be the one that it
// asks pages for. Either will do. std/locale would go by the page's, which is English.
pub fn has_decimal_comma() -> Bool {
  ["und", navigator.language].any(language => {
    format = NumberFormat(language) catch _ { return false }
    format.format(0.5).has(',')
  })
}
