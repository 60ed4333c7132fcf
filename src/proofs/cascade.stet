// Why a rule that's in neither contest, and isn't a lock, changes no verdict in them.
part of cascade

proof fn same_entrants_same_verdicts(all: [Rule], rest: [Rule]) {
  require all.filter(rule => rule.is_about_price()) == rest.filter(rule => rule.is_about_price())
  require all.filter(rule => rule.is_about_offer()) == rest.filter(rule => rule.is_about_offer())
  require all.filter_map(rule => rule.lock()) == rest.filter_map(rule => rule.lock())

  claim resolve(all).price_contest == resolve(rest).price_contest
  claim resolve(all).offer_contest == resolve(rest).offer_contest
}
