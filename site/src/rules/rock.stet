// A rock's chemical analysis, as a student enters it.
import fields
import json { Json }
import unicode
import ./composition { Composition }
import ./fit { Sample }
import ./oxides { Amounts, Oxide }

pub const max_name_length = 40

pub type Name = Text
  where not it.is_blank() and it.char_count() <= max_name_length, "must have 1 to 40 characters"

pub fn is_same_name(first: Str, second: Str) -> Bool {
  unicode.name_key(first) == unicode.name_key(second)
}

pub type Hundredths = Decimal(2)
pub type Percent = Hundredths where 0 <= it <= 100, "must be from 0 to 100"

// An oxide is none until it's been entered. A rock that isn't counted is plotted, but not scored.
pub data Rock {
  key name: Name,
  sio2: Percent? = none,
  tio2: Percent? = none,
  al2o3: Percent? = none,
  feo: Percent? = none,
  mgo: Percent? = none,
  cao: Percent? = none,
  na2o: Percent? = none,
  k2o: Percent? = none,
  p2o5: Percent? = none,
  is_counted: Bool = true,
}

pub Rock is Json
pub Rock is fields.Fields

pub fn Rock.analyzed(name: Name, percent_of: fn(Oxide) -> Percent?) -> Rock {
  Rock {
    name,
    sio2: percent_of(:sio2),
    tio2: percent_of(:tio2),
    al2o3: percent_of(:al2o3),
    feo: percent_of(:feo),
    mgo: percent_of(:mgo),
    cao: percent_of(:cao),
    na2o: percent_of(:na2o),
    k2o: percent_of(:k2o),
    p2o5: percent_of(:p2o5),
  }
}

pub fn Rock.percent(self, oxide: Oxide) -> Percent? {
  match oxide {
    :sio2 => @sio2
    :tio2 => @tio2
    :al2o3 => @al2o3
    :feo => @feo
    :mgo => @mgo
    :cao => @cao
    :na2o => @na2o
    :k2o => @k2o
    :p2o5 => @p2o5
  }
}

pub spec fn is_named_in(rocks: [Rock], name: Str) -> Bool {
  any rock in rocks { rock.name == name or is_same_name(rock.name, name) }
}

pub fn Rock.has_figures_of(self, other: Rock) -> Bool {
  claim result == every oxide: Oxide { @percent(oxide) == other.percent(oxide) }

  self == Rock { ..other, name: @name, is_counted: @is_counted }
}

// This is in hundredths of a percent, and counts an oxide that hasn't been entered as zero.
pub fn Rock.analysis(self) -> Amounts {
  claim every oxide: Oxide { result.get(oxide) == (@percent(oxide)?.units else 0) }

  Amounts.by(oxide => @percent(oxide)?.units else 0)
}

pub fn Rock.total(self) -> Hundredths { Hundredths.units(@analysis().total()) }

// A total outside these is a slip of the finger, or a rock that's too weathered to use.
pub const lowest_total: Hundredths = 90
pub const highest_total: Hundredths = 103

// Why a rock can't be plotted yet.
pub type Flaw = lacks(Oxide) | total_too_low | total_too_high

// A rock is finished once all nine oxides have been entered, and they total from 90 to 103.
pub spec fn Rock.is_finished(self) -> Bool {
  (every oxide: Oxide { @percent(oxide) is not none })
    and 9000 <= @analysis().values.sum() <= 10_300
}

pub fn Rock.flaw(self) -> Flaw? {
  claim (result is none) == @is_finished()
  claim match result {
    none => true
    some(:lacks(oxide)) => @percent(oxide) is none
    some(:total_too_low) => @analysis().values.sum() < 9000
    some(:total_too_high) => @analysis().values.sum() > 10_300
  }

  if Oxide.all.first_where(oxide => @percent(oxide) is none) is some(oxide) { return :lacks(oxide) }
  if @total() < lowest_total { return :total_too_low }
  if @total() > highest_total { return :total_too_high }
  none
}

pub fn Rock.sample(self) -> Sample? {
  claim (result is not none) == @is_finished()
  claim if result is some(sample) {
    sample.name == @name and sample.composition.has_proportions_of(@analysis())
  }

  if @flaw() is not none { return none }
  Sample { name: @name, composition: Composition(@analysis()) }
}

test "a rock needs every oxide, and a believable total" {
  var rock = Rock.analyzed("A", _ => 10)
  expect rock.flaw() is none and rock.sample()?.composition.get(:mgo) == 11_111
  rock.sio2 = 9.99
  expect rock.flaw() == some(:total_too_low) and rock.sample() is none
  rock.sio2 = 23
  expect rock.flaw() is none
  rock.sio2 = 23.01
  expect rock.flaw() == some(:total_too_high)
  rock.k2o = none
  expect rock.flaw() == some(:lacks(:k2o))
}

test "each oxide is kept in its own field" (oxide: Oxide) {
  rock = Rock.analyzed("A", other => if other == oxide { 1.5 } else { none })
  expect rock.analysis().get(oxide) == 150 and rock.total() == 1.5
}
