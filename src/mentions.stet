// A contract *mentions* each product that it prices or counts toward a volume, and each category
// that it measures a share of.
import ./contract { Condition, Contract }

pub spec fn has_product(terms: Contract, id: Text) -> Bool {
  terms.tiers[0].prices.has(id) or counts(terms.conditions(), id)
}

pub spec fn has_category(terms: Contract, id: Text) -> Bool { measures(terms.conditions(), id) }

spec fn counts(conditions: [Condition], product: Text) -> Bool {
  any condition in conditions {
    condition is :volume(volume) and volume.products.has(product)
  }
}

spec fn measures(conditions: [Condition], category: Text) -> Bool {
  any condition in conditions { condition is :share(share) and share.category == category }
}

// An id is listed each time that it's mentioned.
pub data Mentions { products: List<Text>, categories: List<Text> }

pub fn of(terms: Contract) -> Mentions {
  claim every id: Text { result.products.has(id) == has_product(terms, id) }
  claim every id: Text { result.categories.has(id) == has_category(terms, id) }

  var products: List<Text> = terms.products(), categories = List<Text>()
  for at, condition in take terms.conditions() {
    spec done = terms.conditions()[..at]

    invariant every id: Text {
      products.has(id) == (terms.tiers[0].prices.has(id) or counts(done, id))
    }

    invariant every id: Text { categories.has(id) == measures(done, id) }

    // A volume may count thousands of products, so their ids are moved and not copied again.
    match take condition {
      :volume(volume) => products.append(volume.products.into_list())
      :share(share) => categories.push(share.category)
    }
  }

  Mentions { products, categories }
}
