import ./site_form { DocumentFields, SiteFields, StartFields }

view Page() {
  <main class="editor">
    <SiteFields/>
    <StartFields/>
    <DocumentFields/>
  </main>
}
