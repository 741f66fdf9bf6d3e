import ./mentions { Tables }
import ./names { Names }
import ./particles
import ./readings

pub const standard_particles: Str = embed "../tables/particles.csv"
pub const some_readings = "written,reading\n1,일\n2,이\n3,삼\nHUB,허브\n"

// Each renaming is a row such as "회관,센터".
pub fn tables_of(renamings: [Str]) -> Tables {
  Tables(names_of(renamings), particles.parse(standard_particles))
}

pub fn any_spacing_tables_of(renamings: [Str]) -> Tables {
  Tables.for_any_spacing(names_of(renamings), particles.parse(standard_particles))
}

pub fn names_of(renamings: [Str]) -> Names {
  names.parse("old,new\n{renamings.join("\n")}", readings.parse(some_readings))
}
