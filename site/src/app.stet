// A kaleidoscope whose mirrors can be slow. README.md has a map of the files.
import ./views/stage { Stage }

view Page() {
  <main class="dark">
    <div class="stage"><Stage/></div>
  </main>
}
