// Explains house prices, in thousands, by size and region.

import csv
import linfit { Value, categorical, interaction, numeric }

const houses_csv: Str = embed "houses.csv"

data House { address: Text, price: F64?, size: F64?, square_feet: F64?, region: Text }
House is csv.Csv

House is linfit.Record {
  fn field(self, name: Str) -> Value? {
    match name {
      "price" => linfit.number_or_missing(@price)
      "size" => linfit.number_or_missing(@size)
      "square_feet" => linfit.number_or_missing(@square_feet)
      "region" => :category(@region)
      else => none
    }
  }
}

fn main() {
  houses = csv.decode<House>(houses_csv, ',')
  size = numeric("size")
  region = categorical("region")

  // square_feet is only size in other units, so it comes out as redundant.
  terms = [size, numeric("square_feet"), region, interaction(size, region)]
  model = linfit.fit(houses, "price", terms)
  Console.print(model.summary())

  for record in model.most_influential(2) {
    distance = record.cooks_distance.map(distance => distance.to_fixed(2)) else "undefined"
    Console.print("{houses[record.position].address} has a Cook's distance of {distance}.")
  }

  for place in ["south", "west"] {
    house = House { address: "", price: none, size: 100.0, square_feet: 1076.4, region: place }
    prediction = model.predict(house) catch problem {
      Console.print("No price in the {place}: {problem}.")
      continue
    }

    if prediction.interval is some(interval) {
      range = "{interval.low.to_fixed(0)} to {interval.high.to_fixed(0)}"
      Console.print("100 square meters in the {place}: {prediction.value.to_fixed(0)} ({range}).")
    }
  }
}
