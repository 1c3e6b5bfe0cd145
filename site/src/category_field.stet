// A field for an industry or a product. It offers those in the book, and takes a new one too.
import editing { Draft }
import text_search
import widgets/combobox
import ../../src/book { Choice }
import ../../src/records { Category }

pub view CategoryField(label: Str, known: [Choice], edit choice: Draft<Category>) {
  live typed = @choice.text()

  <div>
    <label>
      {label}
      <combobox.Combobox
        text={@typed}
        options={known.map(it => it.label).filter(name => text_search.contains(name, @typed))}
        no_options=""
        form-part={edit @choice}
        on.input={editing.enter(edit @choice, value)}
        on.pick={editing.enter(edit @choice, value)}
      >
        view row(name) { {name} }
      </combobox.Combobox>
    </label>
  </div>
}
