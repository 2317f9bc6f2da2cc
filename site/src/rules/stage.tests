import ./routines { routine }

fn stage_with(people: [Person], place: Place) -> Stage {
  Stage(Person.all.map(person => Step {
    place: if people.has(person) { place } else { :inn },
    reason: :own_choice,
  }))
}

fn Stage.act(edit self, who: Person, task: Task) -> List<Event> {
  @perform(who, task, task is not :hand(:rod, _))
}

test "a thing in plain sight can be picked up once" {
  var stage = stage_with([:you, :pip], :mill)
  expect stage.act(:you, :pick_up(:kite)) == [:took(:you, :kite)]
  expect stage.act(:pip, :pick_up(:kite)) == [:missed(:pip, :kite)]
  expect stage.things(:held(:you)) == [:kite]
}

test "a hidden thing isn't seen or picked up, but a search finds it" {
  var stage = stage_with([:pip], :beach)
  expect stage.sights(:beach) == [:present(:pip, :own_choice)]
  expect stage.act(:pip, :pick_up(:crank)) == [:missed(:pip, :crank)]
  expect stage.act(:pip, :fetch(:crank)) == [:uncovered(:pip, :crank), :took(:pip, :crank)]
  expect stage.act(:pip, :fetch(:tin)) == [:missed(:pip, :tin)]
}

test "a gift needs someone who's there and wants it" {
  var stage = stage_with([:you, :ines], :quay)
  expect stage.act(:ines, :hand(:oil, to: :tobias)) == [:stood_up(:ines, by: :tobias)]
  _ = stage.act(:you, :pick_up(:rod))
  expect stage.act(:you, :hand(:rod, to: :ines)) == [:declined(:ines, :rod, from: :you)]
  expect stage.act(:ines, :hand(:oil, to: :you)) == [:gave(:ines, :oil, to: :you)]
  expect stage.things(:held(:you)) == [:oil, :rod]
}

test "Bram swaps the clapper for a loaf" {
  var stage = stage_with([:you, :mara, :bram], :bakery)
  _ = stage.act(:mara, :make(:loaf))
  _ = stage.act(:you, :pick_up(:loaf))
  expect stage.act(:bram, :offer_swap) == [:offered(:bram, :clapper, price: :loaf)]
  _ = stage.act(:you, :hand(:loaf, to: :bram))
  expect stage.holds(:you, :clapper) and stage.holds(:bram, :loaf)
  expect stage.act(:bram, :offer_swap) == []
}

test "everyone whom a routine counts on is there" {
  person = each(Person.all)
  for hour, step in routine(person) {
    if step.task is :meet(other) | :hand(_, other) {
      expect routine(other)[hour].place == step.place
    }
  }
}

test "no routine has a task at 6 am, since none would be done" {
  expect routine(each(Person.all))[0].task == :idle
}
