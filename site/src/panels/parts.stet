// The small parts that several panels share.

// The word for a boldness, which is also the class that gives it the color of such spiders.
pub table temper(boldness: Int) -> Literal {
  0..=43  => "timid"
  44..=52 => "wary"
  else    => "bold"
}

pub view Tally(label: Str, count: Int) {
  <div><dt>{label}</dt><dd>{count.with_commas()}</dd></div>
}

pub view IconButton(label: Str, children: view(), ...button) {
  <button class="ghost icon small" aria-label={label} data-tip={label} ...>children()</button>
}
