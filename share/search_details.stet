// What a seeker says about the tune that they're hunting for.
import ./fragment { Fragment }
import ./tune_details { Story }

pub type Headline = Text
  where not it.is_blank() and it.char_count() <= 100, "Describe it in up to 100 characters."

pub data SearchDetails { headline: Headline, scrap: Fragment, story: Story = "" }
