const still = Air { breeze: 0, charge: 0 }
const lively = Air { breeze: 30, charge: 50 }

fn on_tiptoe(boldness: Boldness) -> Spider {
  var spider = Spider.founder(boldness, 3)
  for _ in 0..2 {
    _ = spider.eat()
    spider.pay_out()
  }

  spider
}

test "a launch takes both the wish and the lift" {
  var bold = on_tiptoe(80), timid = on_tiptoe(10)
  expect not timid.launch(5, lively)
  expect not bold.launch(5, still)
  expect bold.launch(5, lively)
  expect bold.is_aloft() and not timid.is_aloft()
  expect not bold.launch(5, lively)
}

test "meals make silk until the spider can hold no more" {
  var spider = Spider.founder(50, 0), made = 0
  for _ in 0..12 { made += spider.eat() }
  expect (spider.meals, spider.silk, made) == (10, 6, 6)
}

test "a spiderling costs its mother two meals, and takes after her" {
  var mother = on_tiptoe(40)
  child = mother.breed(-5) else panic("she had two meals")
  expect (child.boldness, child.generation, child.meals, mother.meals) == (35, 2, 2, 0)
  expect mother.breed(0) is none
}
