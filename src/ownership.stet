// Finds each firm's ultimate owner, through any number of holding companies.

pub data Holding { owner: Text, firm: Text }

pub type OwnershipError = two_owners(firm: Text) | owns_itself(firm: Text)

// Maps each firm that has an owner straight to the top of its chain.
pub type Ownership { tops: Map<Text, Text> }

// A firm that nobody owns is its own owner.
pub fn Ownership.owner_of(self, firm: Str) -> Text { @tops.get(firm) else firm }

pub fn Ownership.of(holdings: [Holding]) -> Ownership {
  // A firm and its owner count as one.
  claim if succeeds {
    every holding in holdings {
      result.owner_of(holding.firm) == result.owner_of(holding.owner)
    }
  }

  // Nobody else is absorbed, so independent firms stay apart.
  claim if succeeds {
    every name: Text {
      holdings.any(holding => holding.firm == name) or result.owner_of(name) == name
    }
  }

  var ownership = Ownership { tops: Map() }
  for at, holding in holdings {
    invariant every done in holdings[..at] {
      ownership.owner_of(done.firm) == ownership.owner_of(done.owner)
    }

    ownership.add(holding)
  }

  ownership
}

fn Ownership.add(edit self, holding: Holding) {
  claim if succeeds {
    every name: Text {
      was = (old self).owner_of(name)
      @owner_of(name) == if was == holding.firm { (old self).owner_of(holding.owner) } else { was }
    }
  }

  if @tops.has(holding.firm) { fail OwnershipError.two_owners(holding.firm) }
  top = @owner_of(holding.owner)
  if top == holding.firm { fail OwnershipError.owns_itself(holding.firm) }

  for _, edit owner in @tops {
    if owner == holding.firm { owner = top }
  }

  @tops[holding.firm] = top
}
