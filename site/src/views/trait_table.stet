// The species that are still possible, as a table that can be sorted by any trait.
import fields
import extra/data_table
import ../game
import ../rules/species { Species }
import ../rules/traits { Arms, Color, Glow, Scent, Stain, Tips, Trait }
import ./symbols { Labeled }

data Row {
  species: Species,
  title: Text,
  color: Color,
  arms: Arms,
  stain: Stain,
  scent: Scent,
  glow: Glow,
  tips: Tips,
}

Row is fields.Fields

fn row_for(species: Species) -> Row {
  Row {
    species,
    title: species.title,
    color: species.color,
    arms: species.arms,
    stain: species.stain,
    scent: species.scent,
    glow: species.glow,
    tips: species.tips,
  }
}

pub view TraitTable() {
  live columns = [data_table.column("title", "Species", width: 140)]
    + Trait.all.map(trait => data_table.column(trait.name, trait.label, width: 88))
  live table =
    data_table.table(game.candidates.map(row_for), row => row.title, @columns, is_paged: false)

  <data_table.Table
    table={@table}
    label="Possible species"
    cards={false}
    class="trait-table pin-first"
  >
    view cell(row, field) {
      if Trait.from_name(field) is some(trait) {
        <span
          class.considered={game.considered?.reads == trait}
          class.spoiled={game.round.specimen.is_lost(trait)}
        >
          <Labeled reading={row.species.reading(trait)}/>
        </span>
      } else {
        <button class="link" on.click={game.look_up(row.species)}>{row.title}</button>
      }
    }
  </data_table.Table>
}
