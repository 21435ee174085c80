// The third season, in which the kits leave home.
import ./families { new_home, stranded_means_unfed }
import ./family_news { News }
import ./habitat { same_trees_give_same_food }
import ./plot { Plot }
import ./risk { is_at_risk }
import ./tree { Family }
import ./wood { Wood, same_trees }

// One kit from each litter starts a family, if there's a den for it. The rest leave the woodlot.
pub fn disperse(edit wood: Wood, births: [News], edit families_so_far: Size) -> List<News> {
  proved require stranded_means_unfed(wood, wood)
  claim same_trees(old wood, wood)
  claim stranded_means_unfed(wood, old wood)
  claim every item in result { item.event is :settled(_) }

  // A kit never takes another family's den, and starts with a clean slate.
  claim every den: Plot {
    wood.family_at(den) == (old wood).family_at(den)
      or ((old wood).family_at(den) is none
        and wood.family_at(den) is some(kit)
        and not is_at_risk(kit))
  }

  var news = List<News>()
  for birth in births {
    proof same_trees_give_same_food(old wood, wood)
    if birth.event == :litter and new_home(wood, birth.den) is some(den) {
      family = Family { number: families_so_far }
      families_so_far += 1
      wood.set_family(den, family)
      news.push(News { family, den, event: :settled(birth.family) })
    }
  }

  news
}
