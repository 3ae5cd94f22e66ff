import ./annual { AnnualTerms, Rate }
import ./layers { Layer }
import ./money { Pesos }
import ./names { Name }
import ./samples { layer }

fn priced(name: Name, premium: Pesos, reinstatements: [Rate]) -> Contract {
  annual = AnnualTerms { premium, reinstatements, used: 0 }
  Contract { name, cover: :catastrophe([Layer { ..layer(100, attachment: 0), annual }]) }
}

test "a program's premiums have to fit, all together" {
  largest = Int.max_value()
  expect premiums_fit([priced("a", largest, [100, 0])])
  expect not premiums_fit([priced("a", largest, [100.000001])])
  expect not premiums_fit([priced("a", largest, [100, 1])])
  expect not premiums_fit([priced("a", largest, [100]), priced("b", 1, [100])])
}
