// A contract *mentions* each product that it prices or counts toward a volume, and each category
// that it measures a share of.
import ./contract { Condition, Contract }

pub spec fn has_product(terms: Contract, id: Text) -> Bool {
  terms.tiers[0].prices.has(id)
    or (any tier in terms.tiers { counts(tier.conditions, id) })
    or any offer in terms.rebates { counts(offer.conditions, id) }
}

pub spec fn has_category(terms: Contract, id: Text) -> Bool {
  (any tier in terms.tiers { measures(tier.conditions, id) })
    or any offer in terms.rebates { measures(offer.conditions, id) }
}

spec fn counts(conditions: [Condition], product: Text) -> Bool {
  any condition in conditions {
    condition is :volume(volume) and volume.products.has(product)
  }
}

spec fn measures(conditions: [Condition], category: Text) -> Bool {
  any condition in conditions { condition is :share(share) and share.category == category }
}

// An id is listed each time that it's mentioned. They're borrowed, as there may be thousands.
pub data Mentions { products: List<Str>, categories: List<Str> }

pub fn of(terms: Contract) -> Mentions {
  claim every id: Text { result.products.has(id) == has_product(terms, id) }
  claim every id: Text { result.categories.has(id) == has_category(terms, id) }

  var found = Mentions { products: terms.tiers[0].prices.map((id, _) => id[..]), categories: [] }
  lists =
    terms.tiers.map(tier => tier.conditions[..]) + terms.rebates.map(offer => offer.conditions[..])
  for at, conditions in lists {
    invariant every id: Text {
      found.products.has(id)
          == (terms.tiers[0].prices.has(id) or any done in lists[..at] { counts(done, id) })
        and found.categories.has(id) == any done in lists[..at] { measures(done, id) }
    }

    found.add(conditions)
  }

  found
}

fn Mentions.add(edit self, conditions: [Condition]) {
  from conditions

  claim @adds(old self, conditions)

  for condition in conditions {
    match condition {
      :volume(volume) => for id in volume.products { @products.push(id) }
      :share(share) => @categories.push(share.category)
    }
  }
}

// It has what `was` has, and what the conditions mention.
spec fn Mentions.adds(self, was: Mentions, conditions: [Condition]) -> Bool {
  every id: Text {
    @products.has(id) == (was.products.has(id) or counts(conditions, id))
      and @categories.has(id) == (was.categories.has(id) or measures(conditions, id))
  }
}
