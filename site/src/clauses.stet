// The numbered parts that the document is made of.

pub view Section(number: Int, title: Str, children: view(), ...section) {
  <section ...>
    <h2 class="clause"><span>"{number}"</span> " " <span>{title}</span></h2>
    children()
  </section>
}

pub view Clause(number: Str, children: view(), ...div) {
  <div class="clause" ...>
    <span class="clause-number">{number}</span>
    <div>children()</div>
  </div>
}

pub view Clauses(section: Int, texts: [Text], first: Int = 1) {
  for i, text in texts key i {
    <Clause number="{section}.{first + i}"><p>{text}</p></Clause>
  }
}

// Leaves out the facts that are blank.
pub view Facts(facts: [(Text, Text)]) {
  <dl class="facts">
    for (name, fact) in facts key name {
      if not fact.is_blank() { <div><dt>{name}</dt><dd>{fact}</dd></div> }
    }
  </dl>
}
