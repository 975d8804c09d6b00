// make_baskets COUNT [FLATNESS]
//
// Prints made-up baskets, to time the command on. The product of rank r sells in proportion to
// 1 / (r + FLATNESS), so a larger FLATNESS makes the best sellers stand out less.
import io
import random

const product_count = 50_000

const brands: List<Text> = [
  "Öz", "Ege", "Şen", "Çam", "Gül", "Pınar", "Doğa", "Köy", "Ata", "Işık", "Has", "Güneş",
]

const goods: List<Text> = [
  "çay", "süt", "un", "tuz", "bal", "yoğurt", "peynir", "zeytin", "şeker", "ayran", "simit",
  "pirinç", "salça", "ıhlamur", "sucuk", "kaşar", "yağ", "zeytinyağı", "çikolatalı gofret",
]

type Shop { names: List<Text>, sales_up_to: List<F64>, goes_with: List<Int> }

fn Shop.new(flatness: Int, edit rng: random.Rng) -> Shop {
  var names = List.filled_by(product_count, n => {
    kind = n / brands.size
    "{brands[n % brands.size]} {goods[kind % goods.size]} {1 + kind / goods.size} g"
  })

  rng.shuffle(edit names)
  var sales_up_to = List<F64>(), total = 0.0
  for rank in 1..=product_count {
    total += 1.0 / F64(rank + flatness)
    sales_up_to.push(total)
  }

  Shop {
    names,
    sales_up_to,
    goes_with: List.filled_by(product_count, _ => rng.below(product_count)),
  }
}

fn Shop.any_product(self, edit rng: random.Rng) -> Int {
  sale = rng.float() * @sales_up_to[product_count - 1]
  @sales_up_to.partition_point(sales => sales < sale)
}

fn Shop.any_basket(self, edit rng: random.Rng) -> Text {
  size = 1 + (-10.3 * (1.0 - rng.float()).ln()).to_int_clamped(0, 1000)
  var basket = List<Str>()
  while basket.size < size {
    product = @any_product(edit rng)
    basket.push(@names[product])
    if product % 3 == 2 and rng.below(4) == 0 { basket.push(@names[@goes_with[product]]) }
  }

  if rng.below(10) < 8 { basket.push("poşet") }
  basket.join(",")
}

fn main() {
  arguments = Env.args().map(argument => argument.to_int() else panic("expected a number"))
  var rng = random.new(1)
  shop = Shop.new(arguments.get(1) else 0, edit rng)
  io.with_stdout(add => for _ in 0..arguments[0] { add("{shop.any_basket(edit rng)}\n") })
}
