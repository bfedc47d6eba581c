import ./coast { Coast }

view Page() {
  <main><Coast/></main>
}
