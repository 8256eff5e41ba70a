// The pieces that several screens are made of.
import editing { Draft }
import icons { Icon }
import widgets/dialog
import ../../share/catalogue { Hand, Kind, Name }
import ./drawings { Drawing }
import ./words { hand_name, is_chinese, say }

// An input and its label. If what's typed is refused, Stet puts the reason after the label, inside
// the div.
pub view Field(label: Str, ...input) {<div><label>{label} <input .../></label></div>}

pub view NameFields(edit name: Draft<Name>) {
  <div class="fields">
    <Field label="Name" value={edit @name.english} required autocomplete="off"/>
    <Field label="Chinese name" value={edit @name.chinese} lang="zh-HK" autocomplete="off"/>
  </div>
}

pub view KindField() {
  <label>
    "Kind of part"
    <select name="kind">
      for kind in Kind.all { <option value={kind.name}>{kind.label}</option> }
    </select>
  </label>
}

pub view FormDialog(title: Str, on.close, children: view()) {
  <dialog.AlertDialog class="form-dialog" aria-label={title} on.close={on.close()}>
    <h2>{title}</h2>
    children()
  </dialog.AlertDialog>
}

pub view FormButtons(submit: Str, on.cancel) {
  <footer>
    <button class="primary">{submit}</button>
    <button type="button" on.click={on.cancel()}>{say(:cancel)}</button>
  </footer>
}

pub view HandBadge(hand: Hand) {
  match hand {
    :left => <span class="badge hue-1"><Icon name={icons.arrow_left}/>{hand_name(hand)}</span>
    :right => <span class="badge hue-4">{hand_name(hand)}<Icon name={icons.arrow_right}/></span>
    :either => <span class="badge">{hand_name(hand)}</span>
  }
}

// A small drawing, beside a title and a line of detail.
pub view Pictured(kind: Kind, hand: Hand = :either, title: Str, detail: Str) {
  <div class="pictured">
    <Drawing kind={kind} hand={hand}/>
    <div><div>{title}</div><small class="muted">{detail}</small></div>
  </div>
}

pub view LanguageLink() {
  if is_chinese() {
    <a class="button ghost icon" href="?lang=en" lang="en" aria-label="English" title="English">
      <Icon name={icons.languages}/>
    </a>
  } else {
    <a class="button ghost icon" href="?lang=zh-HK" lang="zh-HK" aria-label="中文" title="中文">
      <Icon name={icons.languages}/>
    </a>
  }
}
