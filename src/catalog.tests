const gloves = Product {
  name: "Gloves",
  item: "glove",
  supplier: "bolt",
  pack_size: 200,
  usable_units: 190,
}

expect gloves.packs_for(0) == 0
expect gloves.packs_for(1) == 1
expect gloves.packs_for(190) == 1
expect gloves.packs_for(191) == 2
expect gloves.packs_for(400) == 3
