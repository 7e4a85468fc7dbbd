// Why a translated prompt is as safe as its original, and has all of its controls.
part of editions

proof fn a_translation_drops_no_control(
  edition: Edition,
  script: Script,
  translation: Translation,
  translated: ReleasedTranslation,
  at: Size,
  shown: Instruction,
) {
  require edition.has_script(script), at < edition.prompts.size
  require translated.is_from(translation, script, edition.platform, edition.prompts)

  claim at < translated.prompts.size
    and if translated.prompts[at].turns(edition.prompts[at], shown) {
      has_no_other_control(edition.prompts[at], shown)
    }

  spec prompt = script.prompts_on(edition.platform)[at]
  spec (original, rewording) = (edition.prompts[at], translated.prompts[at])
  spec names = translation.names_on(edition.platform)
  prove original.renders(prompt, script.wording) and original.has_best_of(edition.bindings)
  if rewording.turns(original, shown) {
    prove every entry in translation.prompts {
      if entry.translates(prompt)
          and rewording.renders(original, entry.text, translation.wording, names) {
        has_no_other_control(original, shown)
      }
    } by {
      prove shown.controls == rewording.order.map(i => original.controls[i])
      an_action_has_one_control(
        edition.bindings,
        original,
        shown,
        named_in(prompt.text),
        named_in(entry.text),
      )
    }
  }
}

proof fn an_action_has_one_control(
  bindings: [Binding],
  original: Instruction,
  shown: Instruction,
  ours: [[u8]],
  theirs: [[u8]],
) {
  require original.has_best_of(bindings), has_no_other_control(shown, original)
  require original.controls.map(mention => mention.action) == ours
  require shown.controls.map(mention => mention.action) == theirs
  require every action in ours { theirs.has(action) }

  claim has_no_other_control(original, shown)
}
