// The stored data, and the rules that every change to it follows.
part proofs/state

import json { Json }
import server/saved_state { Tx }
import server/store
import ./access
import ./catalog { Category, Hospital, Item, Product, Supplier }
import ./contract { Contract, Money }
import ./demand { Demand }
import ./mentions

pub data TrialSummary is Json {
  name: Text,
  author_id: Text,
  author_name: Text,
  created_at: Moment,
  net_change: Money,
}

// A catalog row's key is the Code that a manager gave it.
pub type State {
  pub hospitals: store.Table<Text, Hospital> = store.Table(max_rows: 200),
  pub suppliers: store.Table<Text, Supplier> = store.Table(max_rows: 20_000),
  pub categories: store.Table<Text, Category> = store.Table(max_rows: 20_000),
  pub items: store.Table<Text, Item, store.InMemory, ItemIndexes> = store.Table(max_rows: 20_000),
  pub products: store.Table<Text, Product, store.InMemory, ProductIndexes> =
    store.Table(max_rows: 20_000),
  pub contracts: store.Table<Text, Contract, store.InMemory, ContractIndexes> =
    store.Table(max_rows: 2_000),
  pub demands: store.Table<Text, Demand> = store.Table(),  // by hospital
  pub trials: store.Table<Text, TrialSummary, store.InMemory, TrialIndexes> = store.Table(),
  // Each trial's JSON, just as it was first sent. One may take megabytes, and they only pile up.
  pub trial_bodies: store.Table<Text, Text, store.OnDisk> = store.Table(),
}

pub State is store.Tables

// Whether the hospital is one of the group's own, and not an affiliate.
pub fn State.is_member(self, hospital: Str) -> Bool {
  @hospitals.get(hospital) is some(found) and not found.affiliate
}

pub fn State.has_item_in(self, category: Str) -> Bool {
  claim result == any id: Text { @items.row(id)?.category == category }

  @items.count_by(it => it.category, category) > 0
}

// The ids of the contracts that mention it.
pub fn State.contracts_with_product(self, product: Str) -> List<Text> {
  claim every id: Text {
    result.has(id) == (@contracts.row(id) is some(terms) and mentions.has_product(terms, product))
  }

  @contracts.all_with_key(it => it.product, product).keys()
}

pub fn State.contracts_with_category(self, category: Str) -> List<Text> {
  claim every id: Text {
    result.has(id) == (@contracts.row(id) is some(terms) and mentions.has_category(terms, category))
  }

  @contracts.all_with_key(it => it.category, category).keys()
}

// Whether some contract measures a share of the category.
pub fn State.is_measured(self, category: Str) -> Bool {
  claim result == any id: Text {
    @contracts.row(id) is some(terms) and mentions.has_category(terms, category)
  }

  @contracts.count_by(it => it.category, category) > 0
}

pub spec fn State.has_members(self) -> Bool {
  any row in @hospitals.entries() { not row.1.affiliate }
}

pub spec fn State.has_sound_contracts(self) -> Bool {
  every id: Text {
    if @contracts.row(id) is some(terms) { terms.is_sound() }
  }
}

pub spec fn State.has_price_for(self, product: Text) -> Bool {
  any id: Text {
    @contracts.row(id) is some(terms) and terms.tiers[0].prices.has(product)
  }
}

pub data ItemIndexes { category: store.Index<Text> }

pub ItemIndexes is store.Indexes<Text, Item> {
  fn add_keys(edit self, _id: Text, item: Item) { @category.add(item.category) }
}

pub data ProductIndexes { item: store.Index<Text>, supplier: store.Index<Text> }

pub ProductIndexes is store.Indexes<Text, Product> {
  fn add_keys(edit self, _id: Text, product: Product) {
    @item.add(product.item)
    @supplier.add(product.supplier)
  }
}

// `priced` has the products that a contract prices. `product` and `category` have all that it
// mentions.
pub data ContractIndexes {
  supplier: store.Index<Text>,
  priced: store.Index<Text>,
  product: store.Index<Text>,
  category: store.Index<Text>,
}

pub ContractIndexes is store.Indexes<Text, Contract> {
  fn add_keys(edit self, _id: Text, terms: Contract) {
    claim every id: Text {
      @priced.has(id) == ((old @priced).has(id) or terms.tiers[0].prices.has(id))
    }

    claim every id: Text {
      @product.has(id) == ((old @product).has(id) or mentions.has_product(terms, id))
    }

    claim every id: Text {
      @category.has(id) == ((old @category).has(id) or mentions.has_category(terms, id))
    }

    @supplier.add(terms.supplier)
    for id, _ in terms.tiers[0].prices { @priced.add_unique(id) }

    mentioned = mentions.of(terms)
    add_each(edit @product, mentioned.products)
    add_each(edit @category, mentioned.categories)
  }
}

fn add_each(edit index: store.Index<Text>, keys: [Str]) {
  claim every key: Text { index.has(key) == ((old index).has(key) or keys.has(key)) }

  for added in keys { index.add(added) }
}

pub data TrialIndexes { author_id: store.Index<Text> }

pub TrialIndexes is store.Indexes<Text, TrialSummary> {
  fn add_keys(edit self, _id: Text, summary: TrialSummary) { @author_id.add(summary.author_id) }
}

pub const database = saved_state.Database<State>.new()

pub State is saved_state.Stored {
  keeps_members = true  // This is the library's word for people's accounts.

  fn rules(before: State, after: State, edit tx: Tx) {
    // A new table won't compile until it's listed here. Give it a rule, or write `name: _`.
    State {
      hospitals,
      suppliers,
      categories,
      items,
      products,
      contracts,
      demands: _,
      trials,
      trial_bodies,
    } = after

    same_catalog = hospitals.all_changes(before.hospitals, (_, _, _) => false)
      and suppliers.all_changes(before.suppliers, (_, _, _) => false)
      and categories.all_changes(before.categories, (_, _, _) => false)
      and items.all_changes(before.items, (_, _, _) => false)
      and products.all_changes(before.products, (_, _, _) => false)
      and contracts.all_changes(before.contracts, (_, _, _) => false)
    kept_catalog = tx.keeps_rule(
      "only a manager changes the catalog",
      same_catalog or access.may_edit_catalog(tx),
    )
    proved require kept_catalog

    tx.guard_rule(
      "a row that's in use isn't removed",
      keeps_rows_in_use(before, after),
      message: "Something still refers to this, so change or remove that first.",
    )

    trials_are_fixed = trials.all_changes(
      before.trials,
      (_, was, now) => was is none or now is none,
    ) and trial_bodies.all_changes(before.trial_bodies, (_, was, now) => was is none or now is none)
    kept_trials_are_fixed = tx.keeps_rule("a saved trial never changes", trials_are_fixed)
    proved require kept_trials_are_fixed

    may_remove =
      trials.all_old_rows(before.trials, row => access.may_remove_trial(tx, row.author_id))
    kept_may_remove = tx.keeps_rule("only its author or a manager removes a trial", may_remove)
    proved require kept_may_remove

    // The rule above would mean little if a trial's report could go without it.
    keeps_bodies = trial_bodies.all_changes(
      before.trial_bodies,
      (id, _, now) => now is not none or not trials.has(id),
    )
    kept_bodies = tx.keeps_rule("a trial's body is only removed with the trial", keeps_bodies)
    proved require kept_bodies

    tx.guard_rule(
      "a person has at most 1,000 trials",
      trials.count_by(it => it.author_id, tx.user_id) <= 1_000,
      message: "You have 1,000 saved trials, so remove one first.",
    )

    // These are left out for tests that break a rule.
    if not tx.skips_proof {
      // The proof of the net change relies on this.
      proved require if before.has_sound_contracts() { after.has_sound_contracts() }

      // No new or changed contract repeats a tier's or a rebate's name.
      proved require every id: Text {
        if contracts.row(id) is some(terms) {
          identical(before.contracts.row(id), some(terms)) or terms.has_distinct_names()
        }
      }
    }
  }
}

fn keeps_rows_in_use(before: State, after: State) -> Bool {
  State { hospitals, suppliers, categories, items, products, contracts, demands, .. } = after

  keeps_hospitals = hospitals.all_changes(before.hospitals, (id, _, _) => {
    hospitals.has(id) or not demands.has(id)
  })

  keeps_suppliers = suppliers.all_changes(before.suppliers, (id, _, _) => {
    suppliers.has(id)
      or products.count_by(it => it.supplier, id) + contracts.count_by(it => it.supplier, id) == 0
  })

  keeps_categories = categories.all_changes(before.categories, (id, _, _) => {
    categories.has(id)
      or items.count_by(it => it.category, id) + contracts.count_by(it => it.category, id) == 0
  })

  keeps_items = items.all_changes(before.items, (id, _, _) => {
    items.has(id) or products.count_by(it => it.item, id) == 0
  })

  keeps_products = products.all_changes(before.products, (id, _, _) => {
    products.has(id) or not after.uses_product(id)
  })

  keeps_hospitals and keeps_suppliers and keeps_categories and keeps_items and keeps_products
}

// Demand has no index by product, which would be as large as the demand itself.
fn State.uses_product(self, id: Str) -> Bool {
  for row in @demands.all() {
    if row.value().units.has(id) { return true }
  }

  @contracts.count_by(it => it.product, id) > 0
}
