// Why it doesn't matter in what order a translation lists its names, which `==` ignores.
part of editions

pub proof fn equal_drafts_share_editions(editions: [Edition], a: Draft, b: Draft) {
  require a == b, are_editions_of(editions, a)

  claim are_editions_of(editions, b)

  prove every i in 0..editions.size { editions[i].is_for(b, a.platforms[i]) } by {
    equal_drafts_share_an_edition(editions[i], a, b, a.platforms[i])
  }
}

proof fn equal_drafts_share_an_edition(edition: Edition, a: Draft, b: Draft, platform: Platform) {
  require a == b, edition.is_for(a, platform)

  claim edition.is_for(b, platform)

  prove every i in 0..a.translations.size {
    edition.translations[i].is_from(
      b.translations[i].translation,
      a.script,
      edition.platform,
      edition.prompts,
    )
  } by {
    equal_translations_read_alike(
      edition.translations[i].value,
      a.translations[i].translation,
      b.translations[i].translation,
      a.script,
      edition,
    )
  }
}

proof fn equal_translations_read_alike(
  translated: ReleasedTranslation,
  a: Translation,
  b: Translation,
  script: Script,
  edition: Edition,
) {
  require a == b, translated.is_from(a, script, edition.platform, edition.prompts)

  claim translated.is_from(b, script, edition.platform, edition.prompts)

  spec (ours, theirs) = (a.names_on(edition.platform), b.names_on(edition.platform))
  prove ours == theirs
  prove every i in 0..translated.prompts.size {
    every entry in a.prompts {
      if translated.prompts[i].renders(edition.prompts[i], entry.text, a.wording, ours) {
        translated.prompts[i].renders(edition.prompts[i], entry.text, a.wording, theirs)
      }
    }
  } by {
    equal_names_read_alike(
      translated.prompts[i],
      edition.prompts[i],
      entry.text,
      a.wording,
      ours,
      theirs,
    )
  }
}

proof fn equal_names_read_alike(
  rewording: Rewording,
  original: Instruction,
  text: Template,
  wording: Wording,
  a: ButtonNames,
  b: ButtonNames,
) {
  require a == b

  claim if rewording.renders(original, text, wording, a) {
    rewording.renders(original, text, wording, b)
  }

  if rewording.renders(original, text, wording, a) {
    spec mentions = rewording.order.map(at => original.controls[at])
    prove every control: Control {
      in_words(wording, control, a) == in_words(wording, control, b)
    }

    prove mentions.map(mention => in_words(wording, mention.control, a))
      == mentions.map(mention => in_words(wording, mention.control, b))
  }
}
