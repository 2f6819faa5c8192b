import ./site_form { DocumentFields, SiteFields, StartFields }
import ./step_list { StepList }

view Page() {
  <main class="editor">
    <SiteFields/>
    <StartFields/>
    <StepList/>
    <DocumentFields/>
  </main>
}
