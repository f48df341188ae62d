// The top of the page: the club's name, over a lake with a fleet on it.
import widgets/tabs
import ../store { Screen }
import ./toolbar { Toolbar }

pub view Masthead() {
  <header class="masthead">
    <Lake/>
    <div class="inner">
      <hgroup>
        <p>
          "Iceboat Fleet Promotions"
          if store.is_example { " · an example" }
        </p>
        <h1>{store.saved.club}</h1>
      </hgroup>
      <Toolbar/>
      <tabs.Tabs
        id="screens"
        class="screens dark"
        aria-label="Screens"
        items={Screen.all}
        selected={store.screen}
        on.select={store.show_screen(value)}
      >
        view label(screen) { {screen.title} }
      </tabs.Tabs>
    </div>
  </header>
}

view Lake() {
  <svg class="lake" viewBox="0 0 1600 132" aria-hidden="true">
    <path class="shore" d="M0 96q70-3 130-9t120-2 130-10 140 1 120-8 200 12 320 4 340 6 640-2v8z"/>
    <path class="ice" d="M0 96h1600v36H0z"/>
    <path class="tracks" d="M40 107h130M120 115h150M190 124h180M250 103h60"/>
    <g class="bronze" transform="translate(170 56) scale(.5)"><Iceboat/></g>
    <g class="silver" transform="translate(260 41) scale(.72)"><Iceboat/></g>
    <g class="gold" transform="translate(365 19) scale(1.02)"><Iceboat/></g>
  </svg>
}

// A DN, with its mast raked aft and a runner under the bow and each end of the plank.
view Iceboat() {
  <path class="sail" d="M30 2Q52 38 58 82L6 79Q10 36 30 2z"/>
  <path class="battens" d="M19 24l21 2M12 44l37 2M8 63l46 2"/>
  <path class="hull" d="M2 89l14-3 46 0 30 5-2 3-84 1z"/>
  <path
    class="rig"
    d="M29 0Q53 38 59 87M44 28L88 90M12 100l16-7M2 101h20l3-2M86 93v5M77 99h19l3-2"
  />
  <circle class="hull" cx="15" cy="84" r="3.5"/>
}
