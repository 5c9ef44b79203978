// How the page says things.
import ./rules/clocks { Limit }

pub table limit_name(limit: Limit) -> Str {
  :since_made    => "Since made"
  :out_of_fridge => "Out of the fridge"
  :since_warmed  => "Since warmed"
  :since_started => "Since first sip"
}
