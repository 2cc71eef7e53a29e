// The list that a town receives to sign, and the certificate of destruction, as plain text to
// print.
import unicode
import unicode/wrapping
import ./decisions { Certificate, DisposalList }
import ./disposal { is_safe }
import ./explain
import ./review { Review }

const page_width = 76

// The first line starts with `lead`, and the rest line up under the text.
fn add_wrapped(edit page: Text, lead: Str, text: Str) {
  width = F64(page_width - lead.size)
  for at, line in wrapping.at_spaces(text, width, word => F64(unicode.display_width(word))) {
    page.add("{if at == 0 { "{lead}" } else { " ".repeat(lead.size) }}{line}\n")
  }
}

fn add_file(edit page: Text, review: Review, at: Size, line_number: Int) {
  file = review.town.files[at]
  dating = review.datings[at]
  approval = review.ledger.standing(file).last_where(each => each.approves(file, dating.term))
    else panic("a listed file is approved")
  lead = "{line_number}. ".pad_start(5)
  indent = " ".repeat(lead.size)
  add_wrapped(edit page, lead, explain.name(file))
  page.add("{indent}Due since {explain.earliest_text(dating.term)}. Approved on {approval.on}.\n")

  var reasons = explain.own_reasons(review, at)
  if dating.kept_for is some(other) { reasons.push(explain.need_reason(review, other)) }
  for reason in reasons.sorted_by(each => -each.term.rank()) {
    add_wrapped(edit page, "{indent}Kept through {explain.term_text(reason.term)}: ", reason.text)
  }

  page.add("\n")
}

// Not every sheet gets sent, so the town may have any of the lists since it last signed.
fn add_replaced(edit page: Text, lists: [DisposalList]) {
  first = if lists.find_last_where(list => list.state is :signed(_)) is some(at) {
    at + 1
  } else {
    0
  }

  numbers = lists[first..].map(list => "{list.number}")
  if numbers.is_empty() { return }
  noun = if numbers.size == 1 { "list" } else { "lists" }
  add_wrapped(
    edit page,
    "",
    "This replaces {noun} {numbers.join(", ")}, which must not be acted on.",
  )
  page.add("\n")
}

fn add_signature_lines(edit page: Text, signers: [Str]) {
  for signer in signers {
    page.add("\n\n{signer.pad_end(16)} {"_".repeat(36)}  Date {"_".repeat(16)}\n")
  }
}

pub fn text(review: Review, number: Size, listed: [Size]) -> Text {
  proved require is_safe(review, listed)
  claim before add_file(_, _, at, _) { listed.has(at) }

  town = review.town.name
  var page = "RECORDS DESTRUCTION LIST {number}\n\nTown:      {town}\nPrepared:  {review.today}\n\n"
  add_replaced(edit page, review.ledger.lists)
  for done, at in listed { add_file(edit page, review, at, done + 1) }

  page.add("List {number} ends here, with {listed.size.with_noun("file", "files")}.\n\n")
  add_wrapped(
    edit page,
    "",
    "The town may cross files out and sign for the rest. Any file that a crossed-out one needs has to stay too.",
  )

  page.add("\n")
  add_wrapped(
    edit page,
    "",
    "On behalf of {town}, I authorize the destruction of the files above that aren't crossed out.",
  )

  add_signature_lines(edit page, ["For the town", "Records officer"])
  page
}

// Old certificates are written again from their records, so new wording would alter those too.
pub fn certificate_text(certificate: Certificate) -> Text {
  Certificate { town, number, on, method, witness, files } = certificate
  var page = "CERTIFICATE OF DESTRUCTION {number}\n\nTown:       {town}\nDestroyed:  {on}\n"
  add_wrapped(edit page, "Method:     ", method)
  add_wrapped(edit page, "Witness:    ", witness)
  page.add("\n")
  for done, file in files {
    lead = "{done + 1}. ".pad_start(5)
    add_wrapped(edit page, lead, explain.titled(file.id, file.entry.title))
    add_wrapped(
      edit page,
      " ".repeat(lead.size),
      "Series {file.series.join("; ")}, on list {file.signing.list}, signed on {file.signing.on}.",
    )
    page.add("\n")
  }

  page.add("Certificate {number} ends here, with {files.size.with_noun("file", "files")}.\n\n")
  page.add("We certify that the files above were destroyed on that day, by that method.\n")
  add_signature_lines(edit page, ["Witness", "Records officer"])
  page
}
